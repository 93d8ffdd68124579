lease "First floor, 12 Mill Lane"
term 2021-05-01 to 2024-04-30
rent 10,000 per year
payable yearly in advance
round payments to 0.01 half up

review every year from 2022-05-01
  change growth(from RPI[previous_month - 2 months] to RPI[review_month - 2 months])
  floor 1%
  cap 5%
  carry excess forward
  round rent to 1 half up
end
