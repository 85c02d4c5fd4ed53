code,last,high_low,volume,meaning
@,yes,yes,yes,Regular sale
F,yes,yes,yes,Intermarket sweep
O,yes,yes,yes,Opening print
6,yes,yes,yes,Closing print
4,first,yes,yes,Derivatively priced
P,first,yes,yes,Prior reference price
Z,first,yes,yes,Sold out of sequence
C,no,no,yes,Cash sale
I,no,no,yes,Odd lot
T,no,no,yes,Extended hours
W,no,no,yes,Average price
9,yes,yes,no,Corrected consolidated close
M,no,no,no,Market center's official close
Q,no,no,no,Market center's official open
