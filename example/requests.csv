customer,file
clinic,scans/jan.tar
clinic,scans/feb.tar
studio,film/reel-1.mov
studio,film/reel-2.mov
studio,film/reel-3.mov
museum,maps/1850.tif
museum,maps/1900.tif
museum,maps/1950.tif
