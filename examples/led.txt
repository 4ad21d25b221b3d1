# An LED and its resistor.
board
   1 2 3 4 5
A  . . . . .
B  . . . . .
C  . . . . .
end

part J1 +=A1 -=C1 rigid
part R1 A2 A4 symmetric
part D1 a=A5 k=B4
link B2 C2

net VCC J1.+ R1.1
net LED R1.2 D1.a
net GND J1.- D1.k
