{"agreement":"gym-3","answer":"approved","on":"2027-03-10"}
