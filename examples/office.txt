First floor, 12 Mill Lane
Term: 2021-05-01 to 2024-04-30
Starting rent: 10,000.00 per year, payable yearly in advance

Review 1 on 2022-05-01
  Figure    RPI for 2021-03 = 300, published 2021-04-21
  Figure    RPI for 2022-03 = 321, published 2022-04-13
  Change    growth(from RPI[previous_month - 2 months] to RPI[review_month - 2 months]) = 7%
  Floor     1%, not needed
  Cap       5%, exceeded by 2%
  Excess    0% brought forward, 2% added, 2% carried forward
  Applied   5%, so 10,000.00 x 105% = 10,500.00
  New rent  10,500.00 per year, rounded to 1 half up

Review 2 on 2023-05-01
  Figure    RPI for 2022-03 = 321, published 2022-04-13
  Figure    RPI for 2023-03 = 330, published 2023-04-19
  Change    growth(from RPI[previous_month - 2 months] to RPI[review_month - 2 months]) = 2.803738…%
  Floor     1%, not needed
  Cap       5%, with 2.196261…% of room under it
  Excess    2% brought forward, 2% used, 0% carried forward
  Applied   2.803738…% + 2% = 4.803738…%, so 10,500.00 x 104.803738…% = 11,004.392523…
  New rent  11,004.00 per year, rounded to 1 half up

Payments, each rounded to 0.01 half up
  Due         From        To               Rent     Amount  Part period
  2021-05-01  2021-05-01  2022-04-30  10,000.00  10,000.00
  2022-05-01  2022-05-01  2023-04-30  10,500.00  10,500.00
  2023-05-01  2023-05-01  2024-04-30  11,004.00  11,004.00
  Total                                          31,504.00
