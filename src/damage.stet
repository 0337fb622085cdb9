// Ends the request, for saved data that isn't valid. Each function that can reach this claims that
// it doesn't from a valid state, and state.stet proves that every change keeps the state valid.
pub fn damaged(why: Str) -> never { panic("the saved data is damaged: {why}") }
