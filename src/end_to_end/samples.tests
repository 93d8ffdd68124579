// Leases and figures that this folder's tests share.

pub const shop_lease: Str = embed "../../examples/shop.lease"
pub const example_figures: Str = embed "../../examples/figures.csv"
pub const shop_schedule: Str = embed "../../examples/shop.txt"

pub const no_figures = "index,month,value,published\n"

pub fn opening_lines(
  term: Str,
  rent: Str = "10,000 per year",
  payable: Str = "yearly in advance",
  rounding: Str = "0.01 half up",
) -> Text {
  """
    term {term}
    rent {rent}
    payable {payable}
    round payments to {rounding}

    """
}

// A clause that changes the rent as RPI has changed since the last review.
pub fn rpi_clause(dates: Str, limits: Str = "") -> Text {
  """
    review {dates}
      change growth(from RPI[previous_month - 2 months] to RPI[review_month - 2 months]) {limits}
      round rent to 0.01 half up
    end

    """
}

// A lease from May 2021 to that year's April, which follows RPI each May.
pub fn rpi_lease_until(year: Int, limits: Str = "") -> Text {
  opening_lines("2021-05-01 to {year}-04-30") + rpi_clause("every year from 2022-05-01", limits)
}

pub const running_lease = "lease \"Unit 4\"\n"
  + opening_lines(
    "2023-05-01 to 2028-04-30",
    rent: "48,000 per year",
    payable: "yearly in advance from 1 January",
  )
  + """
    review "Clause 5.2" every year from 2024-05-01
      change growth(from RPI[previous_month - 2 months] to RPI[review_month - 2 months])
      floor 1%
      cap 5%
      carry excess forward
      round rent to 1 half up
    end
    """
