fn words(low: F32, high: F32) -> Text { "{Estimate { low, high }}" }

test words {
  20.9, 30.1              => "20 to 31 °C"
  -5.5, -0.5              => "-6 to 0 °C"
  650.5, F32.infinity()   => "650 °C or more, with no known upper bound"
  -273.15, 245.2          => "246 °C or less, with no known lower bound"
  -273.15, -0.5           => "0 °C or less, with no known lower bound"
  -273.15, F32.infinity() => "an unknown temperature, with no known upper bound"
  -269.5, 20.0            => "-270 to 20 °C"
}
