// The records of the challenges. They're saved apart from the journal, so that no challenge can
// touch a numbered mirage, and a tab that has an older version of the page can't erase one.
import ./code { Code }
import ./records { Records }

// A challenge is filed under its code, since its design is the answer.
pub type Logbook = Records<Code>
