"""What the scripts in test/ and slow/ share. They import these modules, and never each other."""
