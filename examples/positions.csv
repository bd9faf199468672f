name,quantity,kind,strike
covered call,100,share,
covered call,-1,call,100
cash-secured put,10000,cash,
cash-secured put,-1,put,100
naked call,-1,call,100
