M48
T01C320
T02C1250
%
T01
X10000Y10000
X11000
X12000
X13000
Y13000
X12000
X11000
X10000
T02
X2000Y2000
X38000
Y28000
X2000
M30
