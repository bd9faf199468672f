price,payoff
80,0
90,0
100,10
110,0
120,0
