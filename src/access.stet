// Who may do what. Handlers don't test the caller themselves.
import server/http

// A route that takes one of these refuses everyone else with 403.
pub type Official = http.Staff<Text>
