# The blinker, with four mistakes in it.
board
                     1 1 1 1
   1 2 3 4 5 6 7 8 9 0 1 2 3
A  . . . . . . . . . . . . .
B  . . . . . . . . . . . . .
C  . . . . . x . . . . . . .
D  . . . . . x . . . . . . .
E  . . . . . . . . . . . . .
F  . . . . . x . . . . . . .
G  . . . . . . . . . . . . .
H  . . . . . . . . . . . . .
end

dip  U1 1=C5 8=C8
part J1 +=A1 -=H1
part R1 A11 D11 symmetric
part R2 D11 E11 symmetric
part R3 G2 E2 symmetric
part C1 +=E13 -=H13
part D1 a=H7 k=G7

link A9 C9    # power to pin 8
link C1 H2    # ground to pin 1
link B3 D3    # trigger to threshold, by way of strip B
link B10 E10

net VCC    J1.+ U1.8 U1.4 R1.1
net GND    J1.- U1.1 C1.- D1.k
net DISCH  U1.7 R1.2 R2.1
net TIMING U1.2 U1.6 R2.2 C1.+
net OUT    U1.3 R3.1
net LED    R3.2 D1.a
