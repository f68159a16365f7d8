// A token names a session and a position in its chain, and is signed with TOKEN_KEY:
//
//     PURPOSE_SESSION_POSITION.SIGNATURE
//
// So no token is stored. A replacement can be made again for a retry, and a spent token is
// recognized however long the chain has grown.
import codec
import error
import keys { Key }
import settings
import server/auth
import ./session { Position }

// A device gets one of each. The access token is for every request but a renewal.
pub type Purpose = renewal | access

// What a token says.
pub data Token { purpose: Purpose, session_id: Text, position: Position }

pub type Signer { key: Key }

pub fn Signer.from_settings() -> Signer {
  key = Keys.get_signing_key("TOKEN_KEY") else fail settings.invalid("TOKEN_KEY", "it isn't set")
  if not keys.has_min_size(key, 32) { fail settings.invalid("TOKEN_KEY", "it needs 32 bytes") }
  Signer { key }
}

// The same token always gets the same text.
pub fn Signer.sign(self, token: Token) -> Text {
  // The signature covers the whole label.
  claim before Keys.sign(key, message) { identical(key, @key) and message == token.label().bytes }

  label = token.label()
  :ok(signature) = Keys.sign(@key, label) else fail error.unavailable("couldn't sign a token")
  "{label}.{codec.hex(signature)}"
}

// Returns what the text says, unless it isn't a token that was signed with this key.
pub fn Signer.verify(self, text: Str) -> (Token, auth.Proof)? {
  // All that it returns was read from a label whose signature has been checked with this key.
  claim if succeeds and result is some((token, _)) {
    parse_label(text.cut('.').0) == token
      and any auth.verify_mac(_, key, message, _) returned some(_) {
        identical(key, @key) and message == text.cut('.').0.bytes
      }
  }

  (label, signature) = text.cut('.')
  evidence = try auth.verify_mac("device", @key, label, try codec.from_hex(try signature))
  (try parse_label(label), evidence)
}

fn Token.label(self) -> Text { "{@purpose.name}_{@session_id}_{@position}" }

fn parse_label(label: Str) -> Token? {
  [purpose, session_id, position] = label.split('_').list() else return none
  Token {
    purpose: try Purpose.from_name(purpose),
    session_id,
    position: try Position.of(try position.to_int()),
  }
}

// So no token can pass for one with another purpose, session or position. A session's id is hex.
pub proof fn label_reads_back(token: Token) {
  require not token.session_id.has('_')
  claim parse_label(token.label()) == token
}

test "a label reads back" (purpose: Purpose, id: [u8; 16], position: Position) {
  token = Token { purpose, session_id: codec.hex(id), position }
  expect parse_label(token.label()) == token
}
