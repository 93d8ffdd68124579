lease "Unit 4, Harbour Road"
term 2021-05-01 to 2025-04-30
rent 48,000 per year
payable quarterly in advance on 25 March, 24 June, 29 September, 25 December
round payments to 0.01 half up

let lag = 2 months

review "Clause 5.2" every year from 2022-05-01
  let inflation = growth(from RPI[previous_month - lag] to RPI[review_month - lag])
  change if inflation > 0% then inflation + 0.5% else 0%
  floor 1%
  cap 5%
  carry excess forward
  round rent to 1 half up
end
