# The camera has SDA and SCL the wrong way round, which only plan.txt reveals.

board: Power
connector: H1
view: top

VBAT supply 7.4V  * o  GND
     SDA io 3.3V  o o  SCL io 3.3V
              NC  o o  NC
             GND  o o  GND

board: Camera
connector: H1
view: top

VIN load 7.4V  * o  GND
  SCL io 3.3V  o o  SDA io 3.3V
           NC  o o  NC
          GND  o o  GND
