// Who may do what. So far, everyone who is signed in may count.
