# A 3.3V output meets a 3V input, which only passes with a tolerance.

board: Computer
connector: J1
view: top

TX out 3.3V  * o  GND

board: Sensor
connector: J1
view: underside

GND  o *  RX in 3V
