// Codes a list of names, each as a prefix of the one before it and then its own bytes.
import ./batch { Name }
import ../numbers { NumberModel }
import ./predictor { Context, Predictor }
import ../range_coder { Coder }

// The symbols are the bytes, and then this.
const end_of_name = 256
const byte_ceiling = 255

// `bytes_left` is what the names to come may add up to, counting a byte for the end of each.
pub type NameModel {
  counts: NumberModel,
  prefixes: NumberModel,
  bytes: Predictor,
  bytes_left: Size,
}

pub fn NameModel.new(name_bytes: Size) -> NameModel {
  NameModel {
    counts: NumberModel.new(),
    prefixes: NumberModel.new(),
    bytes: Predictor.new(end_of_name + 1, byte_ceiling),
    bytes_left: name_bytes,
  }
}

pub fn NameModel.code<C: Coder>(edit self, edit coder: C, names: [Name]) -> List<Name> {
  var coded = List<Name>()
  for at in 0..@counts.code(edit coder, names.size) {
    previous: [u8] = if at == 0 { [] } else { coded[at - 1] }
    name: [u8] = if C.is_encoder { names[at] } else { [] }
    coded.push(@code_name(edit coder, previous, name))
  }

  coded
}

fn NameModel.code_name<C: Coder>(edit self, edit coder: C, previous: [u8], name: [u8]) -> Name {
  prefix = @prefixes.code(edit coder, name.common_prefix(previous).size)
  coder.ensure(prefix <= previous.size)
  var coded = copy previous[..prefix], context = Context {}
  for byte in coded.last_items(3) { context = context.then(byte) }
  loop {
    coder.ensure(coded.size < @bytes_left)
    next = if name.get(coded.size) is some(byte) { u32(byte) } else { end_of_name }
    symbol = @bytes.code(edit coder, context, next)
    if symbol == end_of_name { break }
    coded.push(u8(symbol))
    context = context.then(symbol)
  }

  @bytes_left -= coded.size + 1
  coded
}
