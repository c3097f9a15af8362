// A saved picture code. Its fields are private, so other modules can try it, but can't look at it
// or change its counts in any other way.
import sha256
import server/store
import ../share/pictures { Pictures }

const max_wrong_tries = 5

// There are only 6,561 codes, so the digest keeps one from being read, but not from being worked
// out by someone who has the server's data.
pub type PictureCode {
  salt: Text,
  digest: [u8; 32],
  pub readonly wrong_tries: Size = 0,  // in a row
  pub readonly right_tries: Size = 0,  // The rules see by this that a change had the code.
}

pub PictureCode is store.Row

pub fn PictureCode.new(salt: Str, pictures: Pictures) -> PictureCode {
  claim result.matches(pictures) and result.wrong_tries == 0 and result.right_tries == 0

  PictureCode { salt, digest: digest_of(salt, pictures) }
}

fn digest_of(salt: Str, pictures: Pictures) -> [u8; 32] {
  sha256.sha256("{salt} {pictures[0]} {pictures[1]} {pictures[2]} {pictures[3]}")
}

pub spec fn PictureCode.matches(self, pictures: Pictures) -> Bool {
  @digest == digest_of(@salt, pictures)
}

pub fn PictureCode.is_locked(self) -> Bool { @wrong_tries >= max_wrong_tries }

// Whether both are from the same choice, whatever has been tried since.
pub fn PictureCode.is_same_choice(self, other: PictureCode) -> Bool {
  @salt == other.salt and @digest == other.digest
}

// Counts the try, and returns whether it was right. A locked code is never right.
pub fn PictureCode.attempt(edit self, pictures: Pictures) -> Bool {
  spec is_open = old @wrong_tries < 5
  claim result == (is_open and (old self).matches(pictures))
  claim @is_same_choice(old self)
  claim @right_tries == old @right_tries + if result { 1 } else { 0 }
  claim @wrong_tries
    == if result {
      0
    } else {
      old @wrong_tries + if is_open { 1 } else { 0 }
    }

  if @is_locked() { return false }
  if digest_of(@salt, pictures) != @digest {
    @wrong_tries += 1
    return false
  }

  @wrong_tries = 0
  @right_tries += 1
  true
}
