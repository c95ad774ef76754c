rows 2
﻿columns 1
percents 1 0.1 0.01
4 24 70
4 24 70
end
