// Why a command stops. Each case holds the message for the user.
pub type Failure = bad_data(Text) | read_failed(Text) | write_failed(Text)
