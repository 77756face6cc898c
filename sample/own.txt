usage-check help.txt examples.txt
