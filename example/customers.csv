customer,priority
clinic,1
studio,2
museum,2
