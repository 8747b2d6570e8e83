// How plans, reports and messages write an address or an offset.
pub fn hex(address: Size) -> Text { "0x{address.hex(8)}" }
