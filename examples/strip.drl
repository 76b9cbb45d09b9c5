T1C400
X2000Y2000
X4000
X6000
X8000
M30
