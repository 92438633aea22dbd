connector: H1
pins: 8
1 VBAT,VIN 7.4V
2,7-8 GND 0V required
3 SDA 3V3
4 SCL 3V3
