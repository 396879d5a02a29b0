
3273984135 11719 27 2 4949
