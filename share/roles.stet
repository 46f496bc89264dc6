// Each account has one role. Its rank is what's saved, and only decides who may manage accounts.
// src/access.stet says what else each role may do.
pub table Role | rank: Int | title: Str {
  housekeeper  | 0         | "Housekeeper"
  laundry      | 1         | "Laundry contact"
  head         | 5         | "Head housekeeper"
}

pub fn with_rank(rank: Int) -> Role {
  claim every role: Role {
    if role.rank == rank { result == role }
  }

  if rank == Role.head.rank { return :head }
  if rank == Role.laundry.rank { :laundry } else { :housekeeper }
}
