Cover, in the order that it was decided
Object      Exhibition  Stay                              Value    Premium  Cover
letter      Delft       2027-02-20 to 2027-06-18  60,000,000.00       0.00  guaranteed
armour      Edo         2027-06-10 to 2027-10-05  45,000,000.00       0.00  UNPLACEABLE: 5,000,000.00 over the ceiling on 2027-06-10
screen      Edo         2027-06-10 to 2027-10-05  30,000,000.00  75,000.00  guaranteed
courtyard   Delft       2027-02-20 to 2027-06-18  25,000,000.00  50,000.00  commercial: 5,000,000.00 over the limit of from-hague
wave        Edo         2027-06-10 to 2027-08-07  12,000,000.00  18,000.00  commercial: 2,000,000.00 over the ceiling on 2027-06-10
tulip-vase  Delft       2027-02-20 to 2027-06-18   2,000,000.00   4,250.50  commercial: the lender declines the guarantee

Insurance bills
Exhibition        Due      Saved
Delft       54,250.50       0.00
Edo         18,000.00  75,000.00

The ceiling binds
2027-06-10 to 2027-06-18
