// Who may do what. Handlers don't test the caller themselves.
import server/http

// A route that takes this as its caller refuses testers with 403.
pub type Editor = http.Staff<Text>
