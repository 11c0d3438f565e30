# memq
A job queue for one shared Linux machine, which admits jobs by their declared memory grant.
