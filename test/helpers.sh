# What the scripts here share. With no #! line, this isn't run as a test.

# Fails if the report in the file out has an honest node dismissed for misconduct. The argument is a
# pattern for the honest nodes' names.
expect_unblamed() {
  if grep -E " $1 +[^ ]+ +(missed duties|invalid messages)" out; then
    echo "an honest node was blamed"
    exit 1
  fi
}

expect_nobody_blamed() { expect_unblamed '[^ ]+'; }
