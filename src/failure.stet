// Why a command gave up. Each case holds the message for the user.
pub type Failure = bad_input(Text) | cannot_start(Text) | write_failed(Text)
