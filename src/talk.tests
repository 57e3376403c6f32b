expect busy_goodbye == "ERR busy: try again later\n"
