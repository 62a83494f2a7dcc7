# shufflebag

A refilling bag of any items that deals exact proportions each round, keeps repeats apart across refills and states the longest possible wait for each item.
