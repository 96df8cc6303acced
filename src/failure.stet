// Why the board couldn't start or end cleanly, in words for whoever is running it.
pub data Failure { message: Text }
