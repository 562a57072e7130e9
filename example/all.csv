run,speed,pressure,flow,head,remark
R-1,1000,1,10,4.5,
R-1,1000,2,10,4.1,new seal
R-2,2000,1,30,NaN,ok
R-2,2000,2,30,17.2,
R-3,3000,1,30,*****,noisy
R-3,3000,2,30,39.9,ok
