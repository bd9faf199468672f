kind,strike,bid,ask
share,,99.95,100.05
call,90,11.10,11.30
call,95,7.35,7.50
call,100,4.40,4.50
call,105,2.35,2.45
call,110,1.10,1.20
put,90,1.10,1.20
put,95,2.35,2.45
put,100,4.40,4.50
put,105,7.35,7.50
put,110,11.10,11.30
