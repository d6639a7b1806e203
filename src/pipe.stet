// A pipe is one gas main.
import ./property { Label }
import ./survey { Survey }

pub data Pipe { name: Label, survey: Survey }
