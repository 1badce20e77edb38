// Why a command stopped, in words for its user.
pub data Failure { message: Text }
