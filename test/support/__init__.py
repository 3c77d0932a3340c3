"""What the scripts in test/ and slow/ share. A script imports from here, and never from another.

solver works out the right answers, inputs has what to try, and pages checks what's printed. Each of
the others checks one command's pages, for the several scripts that run it.
"""
