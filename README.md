# folds

Turns recursive equations over your own data types into folds that always finish, and writes out
each type's induction principle.
