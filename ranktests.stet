// Compares samples of any ordered type by their ranks.

pub module
