// Why a run stops. A case holds the message for the user, unless printing one would damage an
// input.
pub type Failure = mistake(Text) | bad_path(Text) | write_failed(Text) | messages_go_to_input
