file,tape,number,offset,size,health
scans/jan.tar,A00001,3,5000000000,3000000000,healthy
film/reel-1.mov,A00001,21,40000000000,6000000000,healthy
scans/feb.tar,A00001,950,2009000000000,3000000000,healthy
film/reel-2.mov,A00001,951,2012000000000,6000000000,damaged
scans/jan.tar,A00002,1,0,3000000000,healthy
maps/1900.tif,A00002,2,3000000000,600000000,damaged
payroll/2019.zip,A00002,3,3600000000,900000000,healthy
film/reel-2.mov,A00003,40,70000000000,6000000000,healthy
film/reel-3.mov,A00003,610,1310000000000,6000000000,healthy
maps/1850.tif,A00004,12,20000000000,600000000,healthy
