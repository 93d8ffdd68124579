Unit 4, Harbour Road
Term: 2021-05-01 to 2025-04-30
Starting rent: 48,000.00 per year, payable quarterly in advance

Review 1 on 2022-05-01 (Clause 5.2)
  Value      lag = 2 months
  Figure     RPI for 2021-03 = 300, published 2021-04-21
  Figure     RPI for 2022-03 = 321, published 2022-04-13
  Value      inflation = growth(from RPI[previous_month - lag] to RPI[review_month - lag]) = 7%
  Condition  inflation > 0%: yes
  Change     if inflation > 0% then inflation + 0.5% else 0% = 7.5%
  Floor      1%, not needed
  Cap        5%, exceeded by 2.5%
  Excess     0% brought forward, 2.5% added, 2.5% carried forward
  Applied    5%, so 48,000.00 x 105% = 50,400.00
  New rent   50,400.00 per year, rounded to 1 half up

Review 2 on 2023-05-01 (Clause 5.2)
  Value      lag = 2 months
  Figure     RPI for 2022-03 = 321, published 2022-04-13
  Figure     RPI for 2023-03 = 330, published 2023-04-19
  Value      inflation = growth(from RPI[previous_month - lag] to RPI[review_month - lag]) = 2.803738…%
  Condition  inflation > 0%: yes
  Change     if inflation > 0% then inflation + 0.5% else 0% = 3.303738…%
  Floor      1%, not needed
  Cap        5%, with 1.696261…% of room under it
  Excess     2.5% brought forward, 1.696261…% used, 0.803738…% carried forward
  Applied    3.303738…% + 1.696261…% = 5%, so 50,400.00 x 105% = 52,920.00
  New rent   52,920.00 per year, rounded to 1 half up

Review 3 on 2024-05-01 (Clause 5.2)
  Value      lag = 2 months
  Figure     RPI for 2023-03 = 330, published 2023-04-19
  Figure     RPI for 2024-03 = 329.1, published 2024-04-17
  Value      inflation = growth(from RPI[previous_month - lag] to RPI[review_month - lag]) = -0.272727…%
  Condition  inflation > 0%: no
  Change     if inflation > 0% then inflation + 0.5% else 0% = 0%
  Floor      1%, so the change is raised to it
  Cap        5%, with 4% of room under it
  Excess     0.803738…% brought forward, 0.803738…% used, 0% carried forward
  Applied    1% + 0.803738…% = 1.803738…%, so 52,920.00 x 101.803738…% = 53,874.538317…
  New rent   53,875.00 per year, rounded to 1 half up

Payments, each rounded to 0.01 half up
  Due         From        To               Rent      Amount  Part period
  2021-05-01  2021-05-01  2021-06-23  48,000.00    7,120.88  12,000.00 x 54/91 days
  2021-06-24  2021-06-24  2021-09-28  48,000.00   12,000.00
  2021-09-29  2021-09-29  2021-12-24  48,000.00   12,000.00
  2021-12-25  2021-12-25  2022-03-24  48,000.00   12,000.00
  2022-03-25  2022-03-25  2022-04-30  48,000.00    4,879.12  12,000.00 x 37/91 days
  2022-05-01  2022-05-01  2022-06-23  50,400.00    7,476.92  12,600.00 x 54/91 days
  2022-06-24  2022-06-24  2022-09-28  50,400.00   12,600.00
  2022-09-29  2022-09-29  2022-12-24  50,400.00   12,600.00
  2022-12-25  2022-12-25  2023-03-24  50,400.00   12,600.00
  2023-03-25  2023-03-25  2023-04-30  50,400.00    5,123.08  12,600.00 x 37/91 days
  2023-05-01  2023-05-01  2023-06-23  52,920.00    7,850.77  13,230.00 x 54/91 days
  2023-06-24  2023-06-24  2023-09-28  52,920.00   13,230.00
  2023-09-29  2023-09-29  2023-12-24  52,920.00   13,230.00
  2023-12-25  2023-12-25  2024-03-24  52,920.00   13,230.00
  2024-03-25  2024-03-25  2024-04-30  52,920.00    5,379.23  13,230.00 x 37/91 days
  2024-05-01  2024-05-01  2024-06-23  53,875.00    7,992.45  13,468.75 x 54/91 days
  2024-06-24  2024-06-24  2024-09-28  53,875.00   13,468.75
  2024-09-29  2024-09-29  2024-12-24  53,875.00   13,468.75
  2024-12-25  2024-12-25  2025-03-24  53,875.00   13,468.75
  2025-03-25  2025-03-25  2025-04-30  53,875.00    5,476.30  13,468.75 x 37/91 days
  Total                                          205,195.00
