# Three boards, drawn by three people, with three mistakes between them.

board: Power
connector: H1
view: top

VBAT supply 7.4V  * o  GND
 3V3 supply 3.3V  o o  5V supply 5V
     SDA io 3.3V  o o  SCL io 3.3V
              NC  o o  NC

board: Computer
connector: H1
view: underside

               +-----+
        GND -- | o * | -- NC
         NC -- | o o | -- VDD load 3V3
 SCL io 3V3 -- | o o | -- SDA io 3V3
  RX in 3V3 -- | o o | -- TX out 3V3
               +-----+

board: Radio
connector: H1
view: top

        VCC
        load        RXD
  GND   3.3V   NC   in
                    3.3V
   o     o     o     o
   *     o     o     o
  PA     NC    NC   TXD
  load              out
  7.4V              3.3V
