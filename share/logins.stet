// A login is an email address or, since most children have none, a username.

pub fn is_email(login: Str) -> Bool { login.has('@') }
