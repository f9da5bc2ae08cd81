// Stet looks here for the laws that a library's release has to prove. They're in proofs/.
import ./proofs/laws
import ./scrubbar
