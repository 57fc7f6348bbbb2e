import ./line_breaks

// In each text, # marks the value.
fn misreads(text: Str, value: Str) -> Bool {
  (before, some(after)) = text.cut('#') else panic("the text has no #")
  is_misread(outline(before), outline(value), outline(after))
}

test "digits, points and separators run into a value" {
  expect misreads(each("2#", "#0", "0.#", "#.5", "1,#", "#,000", "1'#", "1\u{202f}#", "２#"), "7")
  expect not misreads(each("#", "It's #.", "1, #, 2", "a,#,b", "(#)", "# cm", "CO#", "$#"), "7")
}

test "a space joins only a group of three digits, or a fraction" {
  expect misreads("1 #", each("277", "277.5"))
    and misreads(each("# 000", "# 1/2", "# ½", "#¾"), "7")
  expect not misreads("1 #", each("27", "2770", "-277")) and not misreads("# 20 cm bars", "7")
  expect not misreads(each("# 1/s", "#/2", "1/#"), "7")
}

test "a minus sign changes a value, and a hyphen or a subtraction doesn't" {
  expect misreads(each("-#", "at -#", "at −#", "at –#", "(-#)", "T=-#", "10^-#", "为-#"), "7")
  expect not misreads(each("5-#", "x−#", "(x)-#", "5°-#°", "5 - #", "#-5", "a wall—#", "+#"), "7")
}

test "a value's own minus sign mustn't pass for a hyphen" {
  expect misreads(each("T#", "(x)#"), "-7") and not misreads(each("at #", "T=#", "10^#"), "-7")
}

test "an exponent changes a value, on either side of the e" {
  expect misreads(each("#e8", "#e-8", "#E+8", "#.e−8", "5.67e#", "5.67e-#", "5E+#", "5.e#"), "7")
  expect not misreads(each("#eV", "#e-", "Re#", "type-#", "# × 10^-8", "10^#"), "7")
}

test "a neighboring range counts as a number, and a printed brace doesn't" {
  expect misreads(each(`{a}#`, `{a = 1},#`, `{a}e-#`, `#{a}`, `#.{a}`, `# {a}/{b}`), "7")
  expect not misreads(each(`{{#}}`, `{{a}}#`, `#{{a}}`, `{a}-#`, `{{{a}}}#`), "7")
}

test "an invisible character separates nothing" {
  expect misreads(each("1\u{200b}#", "#\u{2060}0", "at -\u{2060}#"), "7")
}

test "a number is misread just where its shape's example is, and wherever a plain one is" {
  number =
    each("0", "70.0", "0.123", "277", "277.5", "2770", "-27", "-277", "2e9", "1.00e-5", "-2e9")
  bits = ["", "1", "500", ".", ",", " ", "-", "e", "x", "^", "²", "/"]
  for side in bits.flat_map(a => bits.map(b => "{a}{b}")) {
    for text in ["{side}#", "#{side}"] {
      expect misreads(text, number) == misreads(text, Shape.of(number).example)
      if misreads(text, Shape.plain.example) { expect misreads(text, number) }
    }
  }
}

fn chars_where(is_wanted: fn(Char) -> Bool) -> List<Text> {
  List
    .filled_by(0x10000, code => u32(code))
    .filter_map(code => Char.of(code))
    .filter(is_wanted)
    .map(char => "{char}")
}

// Each way to write a half, and every character that Unicode has for a fraction or the start of
// one.
fn fractions() -> List<Text> {
  spelled: List<Text> = ["1/2", "1\u{2044}2", "¹\u{2044}₂", "¹/₂", "¹⁵\u{2044}₁₆", "15/16", `{a}/8`]
  spelled + chars_where(
    char => unicode.category(char) is :other_number and unicode.nfkd("{char}").contains("\u{2044}")
  )
}

test "any fraction joins a value across any spaces, a hyphen or nothing" {
  spaces =
    chars_where(char => char == '\t' or char.is_space() and line_breaks.to_lf("{char}") != "\n")
  hyphens = chars_where(char => unicode.nfkd("{char}") is "-" | "\u{2010}")
  expect spaces.size > 15 and hyphens.size > 3

  joints = spaces + spaces.flat_map(a => spaces.map(b => "{a}\u{200b}{b}")) + hyphens + [""]
  for fraction in fractions() {
    for joint in joints { expect misreads("#{joint}{fraction} in", "7") }
  }
}

test "a fraction that's set off in any other way is a number of its own" {
  joint =
    each(" - ", " -", "- ", "--", "−", "–", "—", "\n", " \n ", ", ", " + ", " × ", "^", " by ")
  for fraction in fractions() { expect not misreads("#{joint}{fraction}", "7") }
}

test "a power or a unit isn't a fraction" {
  expect not misreads(
    each("#²/4", "#² / 4", "#¹\u{2044}²", "#⁻¹\u{2044}₂", "#\u{a0}m/s", "#-1/s", "#\t1"),
    "7",
  )
}
