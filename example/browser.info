TN:browser
SF:D:\work\src\sign.c
FN:1,sign
FN:7,twice
FNDA:1,sign
FNDA:0,twice
BRDA:2,0,0,1
BRDA:2,0,1,0
DA:1,1
DA:2,1
DA:3,1
DA:4,0
DA:7,0
DA:8,0
DA:9,0
end_of_record
