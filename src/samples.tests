// Short ways to write values in tests.
import ./value { Value }

pub fn dictionary(take entries: List<(Text, Value)>) -> Value { :dictionary(Map.of_pairs(entries)) }
pub fn real(number: F64) -> Value { :real(number.bits()) }
pub fn date(seconds: F64) -> Value { :date(seconds.bits()) }
pub fn xml(body: Str) -> List<u8> { concat(["<plist>{body}</plist>"]) }
