// The official table of the new codes that each old code may go to.
import ./names { is_real_code }

pub type Links { pub readonly by_old_code: Map<Text, Set<Text>> = Map() }
  claim every old_code, new_codes in @by_old_code {
    is_real_code(old_code)
      and new_codes.size > 0
      and every new_code in new_codes { is_real_code(new_code) }
  }

pub fn Links.new() -> Links {
  claim every from: Text {
    every to: Text { not result.has(from, to) }
  }

  Links {}
}

pub fn Links.has(self, old_code: Str, new_code: Str) -> Bool {
  @by_old_code.get(old_code) is some(new_codes) and new_codes.has(new_code)
}

pub fn Links.has_old_code(self, old_code: Str) -> Bool { @by_old_code.has(old_code) }

pub fn Links.add(edit self, old_code: Str, new_code: Str) {
  proved require is_real_code(old_code) and is_real_code(new_code)
  claim every from: Text {
    every to: Text {
      @has(from, to) == ((old self).has(from, to) or (from == old_code and to == new_code))
    }
  }

  @by_old_code.get_or_insert(old_code, Set()).add(new_code)
}

// With no table of links, any pair of codes is allowed.
pub spec fn allows(links: Links?, old_code: Text, new_code: Text) -> Bool {
  links?.has(old_code, new_code) else true
}
