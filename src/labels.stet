// The label beside one pin: its name, what it does, and at which voltage.

// Voltages are exact, so two that are declared differently are never rounded into one.
pub type Volts = Decimal(6)

pub type Role =
  | supply(Volts)  // gives power
  | load(Volts)    // takes power
  | ground
  | output(Volts)  // always drives a signal
  | input(Volts)   // listens to a signal
  | bus(Volts)     // takes turns to drive a signal, as on I2C
  | unconnected

pub data Label { name: Text, role: Role }

pub table BadLabel | advice: Str {
  no_role          | "the name needs a role after it: supply, load, ground, out, in, io or nc"
  unknown_role     | "the second word has to be supply, load, ground, out, in, io or nc"
  no_voltage       | "the role needs a voltage after it, such as 3.3V"
  bad_voltage      | "the third word has to be a voltage such as 3.3V, 3V3 or -12V, in whole microvolts"
  unclear_sign     | "the line before the voltage could be a sign: remove it, or write the sign as in -12V"
  extra_words      | "it has too many words for one pin"
}

// Reads a name, a role and a voltage. The name always comes first, since pins are often called
// such things as 5V or OUT.
pub fn parse(words: [Str]) -> Label {
  require words.size > 0
  claim if succeeds { spells(words, result) }
  claim every label: Label {
    if spells(words, label) { succeeds and result == label }
  }

  name = words[0]
  if words.size > 1 {
    return Label { name, role: parse_role(words[1], words[2..]) }
  }

  match name.lower_ascii() {
    "gnd" => Label { name, role: :ground }
    "nc" => Label { name, role: :unconnected }
    else => fail BadLabel.no_role
  }
}

fn parse_role(word: Str, rest: [Str]) -> Role {
  match word.lower_ascii() {
    "supply" => :supply(only_voltage(rest))
    "load" => :load(only_voltage(rest))
    "out" => :output(only_voltage(rest))
    "in" => :input(only_voltage(rest))
    "io" => :bus(only_voltage(rest))
    "ground" | "nc" if not rest.is_empty() => fail BadLabel.extra_words
    "ground" => :ground
    "nc" => :unconnected
    else => fail BadLabel.unknown_role
  }
}

fn only_voltage(words: [Str]) -> Volts {
  match words {
    [] => fail BadLabel.no_voltage
    [word] => parse_volts(word) else fail BadLabel.bad_voltage
    else => fail BadLabel.extra_words
  }
}

// Reads 3.3V, or 3V3 as schematics write it.
pub fn parse_volts(word: Str) -> Volts? {
  // A voltage never loses or gains a minus sign.
  claim if result is some(volts) and volts != 0 { (volts < 0) == word.starts_with("-") }

  lower = word.lower_ascii()
  (number, some(fraction)) = lower.cut('v') else return none
  if not number.bytes.any(byte => byte.is_digit()) { return none }

  // A Decimal may have an exponent, but in a label that's likelier to be a slip.
  if lower.has('e') { return none }
  Volts.read(if fraction.is_empty() { "{number}" } else { "{number}.{fraction}" })
}

pub fn volts_text(volts: Volts) -> Text { "{volts.text().without_trailing_zeros()}V" }

// Returns the label as it could be written in a picture.
pub fn Label.written(self) -> Text {
  match @role {
    :supply(volts) => "{@name} supply {volts_text(volts)}"
    :load(volts) => "{@name} load {volts_text(volts)}"
    :output(volts) => "{@name} out {volts_text(volts)}"
    :input(volts) => "{@name} in {volts_text(volts)}"
    :bus(volts) => "{@name} io {volts_text(volts)}"
    :ground => if @name.equals_no_case_ascii("gnd") { @name } else { "{@name} ground" }
    :unconnected => if @name.equals_no_case_ascii("nc") { @name } else { "{@name} nc" }
  }
}

// The words say this label, and none of them is left over.
pub spec fn spells(words: [Str], label: Label) -> Bool {
  words.size > 0 and words[0] == label.name and match label.role {
    :supply(volts) => has_role_and_voltage(words, "supply", volts)
    :load(volts) => has_role_and_voltage(words, "load", volts)
    :output(volts) => has_role_and_voltage(words, "out", volts)
    :input(volts) => has_role_and_voltage(words, "in", volts)
    :bus(volts) => has_role_and_voltage(words, "io", volts)
    :ground => (words.size == 1 and words[0].lower_ascii() == "gnd")
      or (words.size == 2 and words[1].lower_ascii() == "ground")
    :unconnected => words.size <= 2 and words[words.size - 1].lower_ascii() == "nc"
  }
}

spec fn has_role_and_voltage(words: [Str], role: Str, volts: Volts) -> Bool {
  words.size == 3 and words[1].lower_ascii() == role and parse_volts(words[2]) == volts
}

// Every voltage is read exactly when it's written out in full, as in -12.000000V.
pub proof fn a_voltage_reads_back(volts: Volts, word: Str) {
  require word.bytes == volts.text().bytes + "V".bytes
  claim parse_volts(word) == volts
}

// And when the V stands in for its point, as in -12V000000.
pub proof fn a_schematic_voltage_reads_back(volts: Volts, whole: Str, fraction: Str, word: Str) {
  require volts.text().bytes == whole.bytes + ".".bytes + fraction.bytes
  require word.bytes == whole.bytes + "V".bytes + fraction.bytes
  claim parse_volts(word) == volts
}
