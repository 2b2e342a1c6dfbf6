// Stamps on a Coconut: a puzzle about making exact postage.

fn main() { Console.print("Stamps on a Coconut") }
