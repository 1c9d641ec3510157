import command/officer

fn main() -> u8 { officer.run() }
