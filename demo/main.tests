import system { FakeLog, FakeStdout }

test "the demo changes country, and gets its first answers back" {
  var stdout = FakeStdout.new()
  code = with Console = edit stdout, Log = FakeLog.new() { main() }
  expect code == 0
  expect stdout.out.utf8_lossy() == """
    name: What's the shop called? > Brew
    country: Where is it based? > US
    state: In which state? > Ohio
    products: What does it sell? > tea, mugs
    price[tea]: What does this cost? > 4
    price[mugs]: What does this cost? > 12

    Changing the country to France
      to answer: vat
      to confirm: price[tea], price[mugs]
      going dormant: state
    price[mugs] was 12 when country = US. Keep it? > yes
    Submitted:
      name = Brew
      country = France
      vat = FR123
      products = tea, mugs
      price[tea] = 3
      price[mugs] = 12

    Changing the country to US
      going dormant: vat
      coming back: state, price[tea], price[mugs]
    Submitted:
      name = Brew
      country = US
      state = Ohio
      products = tea, mugs
      price[tea] = 4
      price[mugs] = 12

    """
}
