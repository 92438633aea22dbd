// The label beside one pin: its name, what it does, and at which voltage.

// Voltages are exact, so two that are declared differently are never rounded into one.
pub type Volts = Decimal(6)

pub type Role =
  | supply(Volts)  // gives power
  | load(Volts)    // takes power
  | ground
  | output(Volts)  // always drives a signal
  | input(Volts)   // listens to a signal
  | bus(Volts)     // takes turns to drive a signal, as on I2C
  | unconnected

pub data Label { name: Text, role: Role }

pub table BadLabel | advice: Str {
  no_role          | "the name needs a role after it: supply, load, ground, out, in, io or nc"
  unknown_role     | "the second word has to be supply, load, ground, out, in, io or nc"
  no_voltage       | "the role needs a voltage after it, such as 3.3V"
  bad_voltage      | "the third word has to be a voltage such as 3.3V, 3V3 or -12V, in whole microvolts"
  unclear_sign     | "the line before the voltage could be a sign: remove it, or write the sign as in -12V"
  extra_words      | "it has too many words for one pin"
}

// Reads a name, a role and a voltage. The name always comes first, since pins are often called
// such things as 5V or OUT.
pub fn parse(words: [Str]) -> Label {
  require words.size > 0

  name = words[0]
  if words.size > 1 {
    return Label { name, role: parse_role(words[1], words[2..]) }
  }

  match name.lower_ascii() {
    "gnd" => Label { name, role: :ground }
    "nc" => Label { name, role: :unconnected }
    else => fail BadLabel.no_role
  }
}

fn parse_role(word: Str, rest: [Str]) -> Role {
  match word.lower_ascii() {
    "supply" => :supply(only_voltage(rest))
    "load" => :load(only_voltage(rest))
    "out" => :output(only_voltage(rest))
    "in" => :input(only_voltage(rest))
    "io" => :bus(only_voltage(rest))
    "ground" | "nc" if not rest.is_empty() => fail BadLabel.extra_words
    "ground" => :ground
    "nc" => :unconnected
    else => fail BadLabel.unknown_role
  }
}

fn only_voltage(words: [Str]) -> Volts {
  match words {
    [] => fail BadLabel.no_voltage
    [word] => parse_volts(word) else fail BadLabel.bad_voltage
    else => fail BadLabel.extra_words
  }
}

// Reads 3.3V, or 3V3 as schematics write it.
fn parse_volts(word: Str) -> Volts? {
  lower = word.lower_ascii()
  (number, some(fraction)) = lower.cut('v') else return none
  if not number.bytes.any(byte => byte.is_digit()) { return none }

  // A Decimal may have an exponent, but in a label that's likelier to be a slip.
  if lower.has('e') { return none }
  Volts.read(if fraction.is_empty() { "{number}" } else { "{number}.{fraction}" })
}

fn volts_text(volts: Volts) -> Text { "{volts.text().without_trailing_zeros()}V" }

// Returns the label as it could be written in a picture.
pub fn Label.written(self) -> Text {
  match @role {
    :supply(volts) => "{@name} supply {volts_text(volts)}"
    :load(volts) => "{@name} load {volts_text(volts)}"
    :output(volts) => "{@name} out {volts_text(volts)}"
    :input(volts) => "{@name} in {volts_text(volts)}"
    :bus(volts) => "{@name} io {volts_text(volts)}"
    :ground => if @name.equals_no_case_ascii("gnd") { @name } else { "{@name} ground" }
    :unconnected => if @name.equals_no_case_ascii("nc") { @name } else { "{@name} nc" }
  }
}
