// What's wrong with the sheets, in words for the breeder.
pub data Problem { message: Text }
