expect count_text(4, 5) == "3,072"
expect count_text(4, 120) == "3×4¹²⁰"

expect [-3.0, 0.0, 7.0, 13.0].map(rate_text) == ["8.00 s", "1.00 Hz", "128 Hz", "8.19 kHz"]

expect length_text(416_667.0) == "417 km"
expect length_text(16_855_000.0) == "16,900 km"
expect length_text(999.9) == "1.00 km"
expect length_text(0.09999) == "100 mm"
expect length_text(1.234e-35) == "1.23×10⁻³⁵ m"
expect length_text(9.4607e135) == "1.00×10¹²⁰ light-years"

test time_text {
  4      => "0:00.0"
  697    => "0:07.0"
  5996   => "1:00.0"
  11_934 => "1:59.3"
}
