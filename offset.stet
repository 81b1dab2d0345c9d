// Addresses as the banks see them.

import ./bank_set { Bank }
import ./layout { Memory }
import ./walk { Distance }

// An address or a distance, modulo one rotation through all the banks.
pub data Offset { bank: Bank, byte: Size }

pub spec fn Offset.is_reduced(self, memory: Memory) -> Bool {
  @bank < memory.banks and @byte < memory.word_bytes
}

// The offset of so many words and bytes, either of which may be negative.
pub fn Offset.new(words: Int, bytes: Distance, memory: Memory) -> Offset {
  proved require -(1 << 62) <= words <= 1 << 62
  claim result.is_reduced(memory)

  Offset {
    bank: (words + bytes.floor_div(memory.word_bytes)).floor_mod(memory.banks),
    byte: bytes.floor_mod(memory.word_bytes),
  }
}

// This is in the innermost loop, so it doesn't divide.
pub fn Offset.plus(self, other: Offset, memory: Memory) -> Offset {
  proved require @is_reduced(memory), other.is_reduced(memory)
  claim result.is_reduced(memory)

  byte = @byte + other.byte
  carries = byte >= memory.word_bytes
  bank = @bank + other.bank + Int(carries)
  Offset {
    bank: if bank >= memory.banks { bank - memory.banks } else { bank },
    byte: if carries { byte - memory.word_bytes } else { byte },
  }
}
