// README.md gives this value, which was worked out by another program.
expect of("123456789") == 0x57ee_5744

// Multiplies two polynomials modulo the checksum's. Their bits are reversed, as a register's are.
fn times(a: u32, b: u32) -> u32 {
  var product: u32 = 0
  for bit in 0..32 {
    product = (product >> 1) ^ (polynomial * (product & 1)) ^ (a * ((b >> bit) & 1))
  }

  product
}

const one: u32 = 1 << 31

fn x_to_the(power: Int) -> u32 {
  var product = one
  for bit in reverse 0..32 {
    product = times(product, product)
    if ((power >> bit) & 1) == 1 { product = times(product, one >> 1) }
  }

  product
}

test "the polynomial is primitive" {
  period = 3 * 5 * 17 * 257 * 65_537
  expect period == (1 << 32) - 1 and x_to_the(period) == one
  expect x_to_the(period / each(3, 5, 17, 257, 65_537)) != one
}
