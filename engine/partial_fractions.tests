test "every route in the table adds up to one over its width" {
  for width in 1..table_size {
    route = layout.routes[width]
    power = Int(layout.denominators[route.power_bin])
    rest = Int(layout.denominators[route.rest_bin])
    expect (route.to_power * rest + route.to_rest * power) * width == power * rest
    expect route.power_bin < layout.first_rest_bin
    expect route.rest_bin < layout.first_rest_bin or rest < width
  }
}
