// Who may do what. Handlers don't test the caller themselves.
import server/http
import server/verbs
import ./state { chief_role }

// A route that takes one of these two refuses everyone else with 403.
pub type Official = http.Staff<Text>
pub type Chief = verbs.HasRole<Text, chief_role>
