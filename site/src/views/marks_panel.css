/* On a phone, the badge leaves too little room for this on one line. */
small { white-space: normal }
